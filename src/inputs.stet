// How the plots file and the definitions are refused.

// Has a line for each problem, so that they can all be mended at once.
pub data Invalid { problems: List<Text> }
