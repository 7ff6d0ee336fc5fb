// Quantities of resources. Inside the package, a resource is a position in a list of amounts.

// A quantity of one resource, in a unit that the user chooses.
pub type Amount = Int where it >= 0
