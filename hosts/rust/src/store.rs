//! What the client needs from the disk.

use std::collections::HashMap;
use std::io;

/// All that the client keeps over a restart. It has secrets, so it belongs in a keychain or the like.
#[derive(Clone)]
pub struct Stored {
    pub record: Vec<u8>,
    /// By label.
    pub secrets: HashMap<String, String>,
    pub label_key: [u64; 2],
}

/// The disk. Only one client may use it at a time, so a real one should hold a lock until it's dropped.
pub trait Store: Send + Sync {
    /// Returns none if nothing has been stored yet.
    fn load(&self) -> io::Result<Option<Stored>>;
    /// Replaces what's stored, all or nothing, and only succeeds once that would survive a power cut. It runs on a
    /// thread of its own, and may block. If it panics, that counts as a failure. Dropping the client waits for it, so
    /// it mustn't drop the client itself, or wait for a thread that does.
    fn replace(&self, stored: Stored) -> io::Result<()>;
}
