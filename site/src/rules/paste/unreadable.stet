// Why a table can't be read, in words for the person who pasted it.
pub data Unreadable { reason: Text }
