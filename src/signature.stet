// Who did something, and when.
import json { Json }
import server/saved_state { Tx }

// The name is copied, so that the record outlasts the account.
pub data Signature is Json { by: Text, at: Moment }

pub fn sign(tx: Tx) -> Signature {
  member = tx.members.get(tx.user_id) else panic("only a current member's change is signed")
  Signature { by: member.name, at: tx.now }
}
