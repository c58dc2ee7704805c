// Shapes on the face of a piece, in millimetres. x runs along the piece and y across it.
import json { Json }

// This has room for any outline, however it's turned and wherever it's slid on a piece.
pub type Coordinate = Int where -10_000 <= it <= 10_000

pub data Point is Json { x: Coordinate, y: Coordinate }
