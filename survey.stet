// Lays randomly shifted lines, points and counting frames over a region with holes, and turns what
// they met into estimates of length, area and number.

pub module
