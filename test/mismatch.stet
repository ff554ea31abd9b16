// How the scripts here report a wrong answer.

pub data Mismatch { frame: Int, what: Text }
