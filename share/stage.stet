// A case is written as a draft, is open while trainees report on it, and is then closed for good.
pub type Stage = draft | open | closed
