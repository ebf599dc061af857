// Lets other modules' tests see what a glance found.
pub fn look_in(glance: Glance) -> Look { glance.look }
