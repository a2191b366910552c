// A delay scheduler. A job may briefly pass up distant workers in hope of one near its data, and
// settles for farther ones by stages.

pub module
