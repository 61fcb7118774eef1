// Why a command wasn't carried out, in words for the player. A refused command changes nothing.
pub data Refusal { reason: Text }
