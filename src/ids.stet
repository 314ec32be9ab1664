// Ids for posts and replies.
import codec

// A gap between counted ids would tell the family that something is being held.
pub fn random_id() -> Text { codec.hex(Random.bytes(12)) }
