//! Stands in for the server and the user. Like many real servers, it signs everybody out if a
//! renewal token is used twice.

use std::collections::{HashMap, HashSet};
use std::sync::{Mutex, MutexGuard, RwLock};
use std::time::{Duration, SystemTime};

use stet_broker::{Access, PromptId, Rejection, RenewalId, SessionId};

use crate::{Backend, RenewalError, Tokens};

pub fn access(permissions: &[&str], strength: u8) -> Access {
    Access { permissions: permissions.iter().map(|name| name.to_string()).collect(), strength }
}

#[derive(Default)]
pub struct FakeServer {
    books: Mutex<Books>,
    /// Renewals and prompts can't answer, or be cancelled or closed, while this is locked for writing.
    pub gate: RwLock<()>,
}

#[derive(Default)]
pub struct Books {
    pub renewals: usize,
    pub last_renewal: Option<RenewalId>,
    pub cancelled_renewals: Vec<RenewalId>,
    pub prompts: usize,
    pub closed_prompts: usize,
    pub replays: usize,
    pub is_offline: bool,
    /// These sessions' renewals don't wait for the gate.
    pub ungated: HashSet<SessionId>,
    /// Who answers a prompt, if it isn't the account that was asked for.
    pub impostor: Option<String>,
    /// The next call of this hook does its work, and then panics.
    pub panics_in: Option<Hook>,
    /// When the next access token expires, if not in an hour.
    pub next_expiry: Option<SystemTime>,
    issued: usize,
    by_access_secret: HashMap<String, Tokens>,
    by_renewal_secret: HashMap<String, Tokens>,
}

#[derive(Clone, Copy, Debug, PartialEq)]
pub enum Hook {
    Renew,
    CancelRenewal,
    Prompt,
    ClosePrompt,
}

impl FakeServer {
    pub fn books(&self) -> MutexGuard<'_, Books> {
        self.books.lock().unwrap()
    }

    pub fn issue(&self, account: &str, access: &Access) -> Tokens {
        let mut books = self.books();
        books.issued += 1;
        let renewal_secret = format!("renewal-secret-{}", books.issued);
        let tokens = Tokens {
            account: account.to_string(),
            access: access.clone(),
            access_secret: format!("access-secret-{}", books.issued),
            expires_at: books.next_expiry.take().unwrap_or(SystemTime::now() + Duration::from_secs(3600)),
            renewal_secret: Some(renewal_secret.clone()),
        };
        books.by_access_secret.insert(tokens.access_secret.clone(), tokens.clone());
        books.by_renewal_secret.insert(renewal_secret, tokens.clone());
        tokens
    }

    pub fn revoke_access_tokens(&self) {
        self.books().by_access_secret.clear();
    }

    /// An API call, which returns the account that it ran as.
    pub fn serve(&self, secret: &str, need: &Access) -> Result<String, Rejection> {
        let books = self.books();
        let tokens = books.by_access_secret.get(secret).ok_or(Rejection::InvalidToken)?;
        if tokens.access.strength < need.strength || !tokens.access.permissions.is_superset(&need.permissions) {
            return Err(Rejection::Needs(need.clone()));
        }
        Ok(tokens.account.clone())
    }

    fn panic_if_told_to(&self, hook: Hook) {
        if self.books().panics_in == Some(hook) {
            self.books().panics_in = None;
            panic!("a planted bug in {hook:?}");
        }
    }
}

impl Backend for FakeServer {
    fn renew(&self, id: RenewalId, secret: &str) -> Result<Tokens, RenewalError> {
        let mut books = self.books();
        if books.is_offline {
            return Err(RenewalError::NoConnection);
        }
        books.renewals += 1;
        books.last_renewal = Some(id);
        let Some(old) = books.by_renewal_secret.remove(secret) else {
            books.replays += 1;
            books.by_access_secret.clear();
            books.by_renewal_secret.clear();
            return Err(RenewalError::Denied);
        };
        let is_gated = !books.ungated.contains(&id.session);
        drop(books);
        let _open = is_gated.then(|| self.gate.read().unwrap());
        self.panic_if_told_to(Hook::Renew);
        Ok(self.issue(&old.account, &old.access))
    }

    fn cancel_renewal(&self, id: RenewalId) {
        self.books().cancelled_renewals.push(id);
        self.panic_if_told_to(Hook::CancelRenewal);
        let _open = self.gate.read().unwrap();
    }

    fn prompt(&self, _id: PromptId, account: &str, access: &Access) -> Option<Tokens> {
        self.books().prompts += 1;
        let _open = self.gate.read().unwrap();
        self.panic_if_told_to(Hook::Prompt);
        let impostor = self.books().impostor.clone();
        Some(self.issue(impostor.as_deref().unwrap_or(account), access))
    }

    fn close_prompt(&self, _id: PromptId) {
        self.books().closed_prompts += 1;
        self.panic_if_told_to(Hook::ClosePrompt);
        let _open = self.gate.read().unwrap();
    }
}
