// Outlines that several files of tests draw.
import ./curve { Mark }

// This is too tight for most ribs.
pub const groove: List<Mark> = [(0, 50), (25, 50), (30, 50), (35, 38), (40, 50), (45, 50), (70, 50)]

// This is tall, and takes many presses.
pub const beads: List<Mark> = List.filled_by(12, index => (15 * index, 30 - 10 * (index % 2)))
