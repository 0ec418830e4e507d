// A frozen sequence that answers any range summary with at most a chosen number of combining calls.

pub module
