// A heap that converts its headers and free lists to a new layout a little at a time, while live
// blocks stay put and calls continue.

pub module
