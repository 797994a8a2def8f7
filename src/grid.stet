// The squares of an endless floor.

// x grows to the right, and y grows downward.
pub data Square { x: Int, y: Int }
