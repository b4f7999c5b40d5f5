// How many values there are in a season, such as 12 for months. It's 1 if there's no season.
pub type Period = Int where it >= 1
