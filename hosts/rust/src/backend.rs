//! What the client needs from the network and the user.

use std::time::SystemTime;

use stet_broker::{Access, PromptId, RenewalId};

/// What the server sends, secrets included.
#[derive(Clone)]
pub struct Tokens {
    pub account: String,
    pub access: Access,
    pub access_secret: String,
    pub expires_at: SystemTime,
    /// A single-use renewal token for the same access.
    pub renewal_secret: Option<String>,
}

pub enum RenewalError {
    Denied,
    NoConnection,
    NoAnswer,
}

/// The network and the user. Each call runs on a thread of its own, and may block.
/// If `renew` panics, that counts as `NoAnswer`, since the token may have been sent. If `prompt` does, it counts as
/// dismissed.
pub trait Backend: Send + Sync {
    /// Unless `renewal_timeout` is set, this needs a timeout of its own, since the session starts no other renewal
    /// until it returns.
    fn renew(&self, id: RenewalId, secret: &str) -> Result<Tokens, RenewalError>;
    /// The call of `renew` with this id has timed out, and should stop. Its result is ignored. This can overtake that
    /// call, which should then send nothing, or come just after it has returned.
    fn cancel_renewal(&self, id: RenewalId);
    fn prompt(&self, id: PromptId, account: &str, access: &Access) -> Option<Tokens>;
    /// This can overtake the call of `prompt` with the same id, which should then show nothing.
    fn close_prompt(&self, id: PromptId);
}
