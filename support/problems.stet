// How the scripts in test/ fail.

// The package gave a wrong answer, or the script didn't try what it meant to.
pub data Mismatch { problem: Text }

// The package took too long, or reached too many junctions.
pub data TooSlow { problem: Text }
