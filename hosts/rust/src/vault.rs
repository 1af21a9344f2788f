//! The secrets, and the labels that the broker knows them by.

use std::collections::{BTreeSet, HashMap};
use std::hash::{BuildHasher, Hasher, RandomState};
use std::time::{Duration, UNIX_EPOCH};

use stet_broker::{AccessToken, Grant, RenewalToken};

use crate::{Stored, Tokens};

/// The broker refuses a time that's further than this from 1970, and a server may give any lifetime.
const FOREVER: Duration = Duration::from_secs(18_000 * 365 * 24 * 3600);

pub struct Credential {
    pub label: String,
    pub secret: String,
}

pub struct Vault {
    key: [u64; 2],
    secrets: HashMap<String, String>,
}

impl Vault {
    pub fn new() -> Vault {
        let random = RandomState::new();
        Vault { key: [random.hash_one(0), random.hash_one(1)], secrets: HashMap::new() }
    }

    pub fn restore(stored: Stored) -> Vault {
        Vault { key: stored.label_key, secrets: stored.secrets }
    }

    /// Returns what to store for this record: the secrets of these labels, and no others.
    pub fn to_stored(&self, record: Vec<u8>, labels: &BTreeSet<String>) -> Stored {
        let secrets = labels.iter().map(|label| (label.clone(), self.secret(label))).collect();
        Stored { record, secrets, label_key: self.key }
    }

    pub fn secret(&self, label: &str) -> String {
        self.secrets[label].clone()
    }

    pub fn erase_all_but(&mut self, labels: &BTreeSet<String>) {
        self.secrets.retain(|label, _| labels.contains(label));
    }

    /// Keeps the secrets, and returns what the broker may see.
    pub fn store(&mut self, tokens: Tokens) -> Grant {
        let Tokens { account, access, access_secret, expires_at, renewal_secret } = tokens;
        let expires_at = expires_at.clamp(UNIX_EPOCH, UNIX_EPOCH + FOREVER);
        let access_token = AccessToken { label: self.keep(access_secret), access: access.clone(), expires_at };
        let renewal_token =
            renewal_secret.map(|secret| RenewalToken { label: self.keep(secret), access, is_single_use: true });
        Grant { account, access_tokens: vec![access_token], renewal_token }
    }

    fn keep(&mut self, secret: String) -> String {
        let label = self.label(&secret);
        self.secrets.insert(label.clone(), secret);
        label
    }

    /// A hash and not a counter, so that the broker recognizes a spent token that comes back, even after a restart.
    fn label(&self, secret: &str) -> String {
        // Its replacement, DefaultHasher, takes no key, and may change from one release of Rust to the next.
        #[allow(deprecated)]
        let mut hasher = std::hash::SipHasher::new_with_keys(self.key[0], self.key[1]);
        hasher.write(secret.as_bytes());
        format!("{:016x}", hasher.finish())
    }

    pub fn has_intact(&self, label: &str) -> bool {
        self.secrets.get(label).is_some_and(|secret| self.label(secret) == label)
    }
}
