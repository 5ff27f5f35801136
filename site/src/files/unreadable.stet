// Why a file wasn't opened, in a sentence for the planner.
pub data Unreadable { reason: Text }
