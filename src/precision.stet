// How exactly a model is measured.
//
// Moving or rotating a solid changes the last digits of its coordinates. So every threshold here is
// placed where no round dimension falls, and that noise can't carry a real design across one.

// How far a corner may be from a plane that it lies on, in inches.
pub const tolerance = 1.0 / 300.0
