//! A small client around the broker. Any thread can make a call, and one driver thread owns the
//! broker, the secrets and the timer.

pub mod fake_server;
pub mod fake_store;
#[cfg(test)]
mod timeout_tests;

use std::collections::{HashMap, VecDeque};
use std::hash::{BuildHasher, Hasher, RandomState};
use std::io;
use std::panic::{catch_unwind, AssertUnwindSafe};
use std::sync::mpsc::{channel, Receiver, RecvTimeoutError, Sender};
use std::sync::{Arc, Weak};
use std::thread::{self, JoinHandle};
use std::time::{Duration, Instant, SystemTime, UNIX_EPOCH};

use stet_broker::stet::{CallError, Error};
use stet_broker::{
    Access, AccessToken, Broker, Grant, Mode, OpenSession, PromptId, PromptOutcome, Reason, Rejection, RenewalId,
    RenewalOutcome, RenewalToken, RequestId, SaveOutcome, SessionId, Settings,
};

/// What the server sends, secrets included.
#[derive(Clone)]
pub struct Tokens {
    pub account: String,
    pub access: Access,
    pub access_secret: String,
    pub expires_at: SystemTime,
    /// A single-use renewal token for the same access.
    pub renewal_secret: Option<String>,
}

pub enum RenewalError {
    Denied,
    NoConnection,
    NoAnswer,
}

/// The network and the user. Each call runs on a thread of its own, and may block.
/// If `renew` panics, that counts as `NoAnswer`, since the token may have been sent. If `prompt` does, it counts as
/// dismissed.
pub trait Backend: Send + Sync {
    /// Unless `renewal_timeout` is set, this needs a timeout of its own, since the session starts no other renewal
    /// until it returns.
    fn renew(&self, id: RenewalId, secret: &str) -> Result<Tokens, RenewalError>;
    /// The call of `renew` with this id has timed out, and should stop. Its result is ignored. This can overtake that
    /// call, which should then send nothing, or come just after it has returned.
    fn cancel_renewal(&self, id: RenewalId);
    fn prompt(&self, id: PromptId, account: &str, access: &Access) -> Option<Tokens>;
    /// This can overtake the call of `prompt` with the same id, which should then show nothing.
    fn close_prompt(&self, id: PromptId);
}

/// All that the client keeps over a restart. It has secrets, so it belongs in a keychain or the like.
#[derive(Clone)]
pub struct Stored {
    pub record: Vec<u8>,
    /// By label.
    pub secrets: HashMap<String, String>,
    pub label_key: [u64; 2],
}

/// The disk. Only one client may use it at a time, so a real one should hold a lock until it's dropped.
pub trait Store: Send + Sync {
    /// Returns none if nothing has been stored yet.
    fn load(&self) -> io::Result<Option<Stored>>;
    /// Replaces what's stored, all or nothing, and only succeeds once that would survive a power cut. It runs on a
    /// thread of its own, and may block. If it panics, that counts as a failure. Dropping the client waits for it, so
    /// it mustn't drop the client itself, or wait for a thread that does.
    fn replace(&self, stored: Stored) -> io::Result<()>;
}

#[derive(Debug, PartialEq)]
pub enum CallFailure {
    Refused(Reason),
    TimedOut,
}

/// Dropping the last clone waits for any save that's under way, so that it can't overwrite a later client's.
#[derive(Clone)]
pub struct Client {
    jobs: Arc<Sender<Message>>,
    /// This has to come after `jobs`, since the driver only stops once that's been dropped.
    _driver: Arc<JoinOnDrop>,
    patience: Duration,
}

impl Client {
    /// Starts a client that saves nothing. `patience` is how long a call waits for a token.
    pub fn start(settings: &Settings, backend: Arc<dyn Backend>, patience: Duration) -> Result<Client, CallError> {
        Ok(Client::drive(Broker::new(settings)?, Vault::new(), None, backend, patience))
    }

    /// Starts a client that saves, with the sessions that are in the store. Fails if those can't be read.
    pub fn start_with_store(
        settings: &Settings,
        backend: Arc<dyn Backend>,
        store: Arc<dyn Store>,
        patience: Duration,
    ) -> Result<Client, Box<dyn std::error::Error>> {
        let (broker, vault) = match store.load()? {
            Some(Stored { record, secrets, label_key }) => {
                (Broker::restore(&record, settings, SystemTime::now())?, Vault { key: label_key, secrets })
            }
            None => (Broker::saving(settings)?, Vault::new()),
        };
        if !broker.labels_in_use()?.iter().all(|label| vault.has_intact(label)) {
            return Err("a stored secret is missing or damaged".into());
        }
        Ok(Client::drive(broker, vault, Some(store), backend, patience))
    }

    fn drive(
        broker: Broker,
        vault: Vault,
        store: Option<Arc<dyn Store>>,
        backend: Arc<dyn Backend>,
        patience: Duration,
    ) -> Client {
        let (jobs, inbox) = channel();
        let jobs = Arc::new(jobs);
        let driver = Driver {
            broker,
            vault,
            store,
            last_save: JoinOnDrop(None),
            callers: HashMap::new(),
            backend,
            jobs: Arc::downgrade(&jobs),
        };
        let running = thread::spawn(move || driver.run(inbox).expect("the broker accepts the driver's calls"));
        Client { jobs, _driver: Arc::new(JoinOnDrop(Some(running))), patience }
    }

    pub fn open_sessions(&self) -> Vec<OpenSession> {
        self.on_driver(|driver| driver.broker.open_sessions())
    }

    pub fn is_safe_to_quit(&self) -> bool {
        self.on_driver(|driver| driver.broker.is_safe_to_quit())
    }

    /// Stops renewals from starting, and waits until it's safe to quit. Returns false if patience runs out first. To
    /// carry on instead of quitting, call `wake`.
    pub fn prepare_to_quit(&self) -> bool {
        self.sleep();
        let start = Instant::now();
        while !self.is_safe_to_quit() {
            if start.elapsed() >= self.patience {
                return false;
            }
            thread::sleep(Duration::from_millis(5));
        }
        true
    }

    pub fn sign_in(&self, tokens: Tokens) -> SessionId {
        self.on_driver(|driver| driver.broker.sign_in(&driver.vault.store(tokens), SystemTime::now()))
    }

    pub fn sign_out(&self, session: SessionId) {
        self.on_driver(move |driver| driver.broker.sign_out(session))
    }

    pub fn sleep(&self) {
        self.on_driver(|driver| driver.broker.sleep())
    }

    pub fn wake(&self) {
        self.on_driver(|driver| driver.broker.wake(SystemTime::now()))
    }

    /// Calls `send` with a suitable secret, and again with another if the server rejects it.
    pub fn call<T>(
        &self,
        session: SessionId,
        need: Access,
        mode: Mode,
        send: impl Fn(&str) -> Result<T, Rejection>,
    ) -> Result<T, CallFailure> {
        let (caller, answers) = channel();
        let request = self.on_driver(move |driver| driver.open(session, &need, mode, caller));
        let request = request.ok_or(CallFailure::Refused(Reason::SignedOut))?;
        let open = OpenRequest { client: self, request };
        let result = loop {
            let Ok(answer) = answers.recv_timeout(self.patience) else { break Err(CallFailure::TimedOut) };
            let Credential { label, secret } = answer.map_err(CallFailure::Refused)?;
            match send(&secret) {
                Ok(response) => break Ok(response),
                Err(why) => self.on_driver(move |driver| driver.broker.rejected(&request, &label, &why)),
            }
        };
        drop(open);

        // The session may have been signed out while the response was on its way.
        match answers.try_recv() {
            Ok(Err(reason)) => Err(CallFailure::Refused(reason)),
            _ => result,
        }
    }

    fn on_driver<T: Send + 'static>(
        &self,
        job: impl FnOnce(&mut Driver) -> Result<T, CallError> + Send + 'static,
    ) -> T {
        let (sender, result) = channel();
        let job: Job = Box::new(move |driver| {
            sender.send(job(driver)?).expect("the caller waits for this");
            Ok(())
        });
        self.jobs.send(Message::Call(job)).expect("the driver runs as long as a client does");
        result.recv().expect("the driver runs every job")
    }
}

/// Finishes a request when it's dropped, so that even a call that panics leaves nothing behind.
struct OpenRequest<'a> {
    client: &'a Client,
    request: RequestId,
}

impl Drop for OpenRequest<'_> {
    fn drop(&mut self) {
        let request = self.request;
        self.client.on_driver(move |driver| {
            driver.callers.remove(&request);
            driver.broker.finish(&request)
        });
    }
}

/// Waits for a thread to end when it's dropped.
struct JoinOnDrop(Option<JoinHandle<()>>);

impl Drop for JoinOnDrop {
    fn drop(&mut self) {
        if let Some(thread) = self.0.take() {
            // If it panicked, its message has been printed.
            let _ = thread.join();
        }
    }
}

/// Returns none if the backend or the store panics. The panic's message is still printed.
fn survive<T>(call: impl FnOnce() -> T) -> Option<T> {
    catch_unwind(AssertUnwindSafe(call)).ok()
}

type Job = Box<dyn FnOnce(&mut Driver) -> Result<(), CallError> + Send>;
type Caller = Sender<Result<Credential, Reason>>;

enum Message {
    /// From a caller, whose thread waits for it.
    Call(Job),
    /// From a renewal, a prompt or a save that has ended.
    Reply(Job),
}

struct Credential {
    label: String,
    secret: String,
}

/// The broker refuses a time that's further than this from 1970, and a server may give any lifetime.
const FOREVER: Duration = Duration::from_secs(18_000 * 365 * 24 * 3600);

struct Vault {
    key: [u64; 2],
    secrets: HashMap<String, String>,
}

impl Vault {
    fn new() -> Vault {
        let random = RandomState::new();
        Vault { key: [random.hash_one(0), random.hash_one(1)], secrets: HashMap::new() }
    }

    /// Keeps the secrets, and returns what the broker may see.
    fn store(&mut self, tokens: Tokens) -> Grant {
        let Tokens { account, access, access_secret, expires_at, renewal_secret } = tokens;
        let expires_at = expires_at.clamp(UNIX_EPOCH, UNIX_EPOCH + FOREVER);
        let access_token = AccessToken { label: self.keep(access_secret), access: access.clone(), expires_at };
        let renewal_token =
            renewal_secret.map(|secret| RenewalToken { label: self.keep(secret), access, is_single_use: true });
        Grant { account, access_tokens: vec![access_token], renewal_token }
    }

    fn keep(&mut self, secret: String) -> String {
        let label = self.label(&secret);
        self.secrets.insert(label.clone(), secret);
        label
    }

    /// A hash and not a counter, so that the broker recognizes a spent token that comes back, even after a restart.
    fn label(&self, secret: &str) -> String {
        // Its replacement, DefaultHasher, takes no key, and may change from one release of Rust to the next.
        #[allow(deprecated)]
        let mut hasher = std::hash::SipHasher::new_with_keys(self.key[0], self.key[1]);
        hasher.write(secret.as_bytes());
        format!("{:016x}", hasher.finish())
    }

    fn has_intact(&self, label: &str) -> bool {
        self.secrets.get(label).is_some_and(|secret| self.label(secret) == label)
    }
}

struct Driver {
    broker: Broker,
    vault: Vault,
    store: Option<Arc<dyn Store>>,
    /// The broker gives one save at a time, so no other can still write.
    last_save: JoinOnDrop,
    callers: HashMap<RequestId, Caller>,
    backend: Arc<dyn Backend>,
    /// Weak, so that the driver stops when the last client is dropped.
    jobs: Weak<Sender<Message>>,
}

impl Driver {
    fn run(mut self, inbox: Receiver<Message>) -> Result<(), CallError> {
        let mut calls = VecDeque::new();
        loop {
            let now = self.report_replies(&inbox, &mut calls)?;
            let wait = match self.poll(now)? {
                Some(time) => time.duration_since(SystemTime::now()).unwrap_or(Duration::ZERO),
                None => Duration::MAX,
            };
            match calls.pop_front().map_or_else(|| inbox.recv_timeout(wait), Ok) {
                Ok(Message::Call(job) | Message::Reply(job)) => job(&mut self)?,
                Err(RecvTimeoutError::Timeout) => {}
                Err(RecvTimeoutError::Disconnected) => return Ok(()),
            }
        }
    }

    /// Returns a time before which every reply has been reported, so that a poll for that time cancels none of them.
    /// Calls are set aside, since busy callers could otherwise put that poll off for ever.
    fn report_replies(
        &mut self,
        inbox: &Receiver<Message>,
        calls: &mut VecDeque<Message>,
    ) -> Result<SystemTime, CallError> {
        loop {
            let now = SystemTime::now();
            match inbox.try_recv() {
                Ok(Message::Reply(job)) => job(self)?,
                Ok(call) => calls.push_back(call),
                Err(_) => return Ok(now),
            }
        }
    }

    /// Returns none if the session is signed out.
    fn open(
        &mut self,
        session: SessionId,
        need: &Access,
        mode: Mode,
        caller: Caller,
    ) -> Result<Option<RequestId>, CallError> {
        match self.broker.request(session, need, mode) {
            Ok(request) => {
                self.callers.insert(request, caller);
                Ok(Some(request))
            }
            Err(Error::Failed(_signed_out)) => Ok(None),
            Err(Error::Call(error)) => Err(error),
        }
    }

    /// Does what the broker says, and returns when to ask it again.
    fn poll(&mut self, now: SystemTime) -> Result<Option<SystemTime>, CallError> {
        let actions = self.broker.poll(now)?;

        // A send to a caller only fails if nobody is listening.
        for resume in actions.resume {
            let secret = self.vault.secrets[&resume.token].clone();
            let _ = self.callers[&resume.request].send(Ok(Credential { label: resume.token, secret }));
        }
        for refusal in actions.refuse {
            let caller = self.callers.remove(&refusal.request).expect("only an open request is refused");
            let _ = caller.send(Err(refusal.reason));
        }
        for id in actions.cancel_renewal {
            let backend = self.backend.clone();
            thread::spawn(move || backend.cancel_renewal(id));
        }
        for renewal in actions.renew {
            let secret = self.vault.secrets[&renewal.token.label].clone();
            self.in_background(
                move |backend| survive(|| backend.renew(renewal.id, &secret)).unwrap_or(Err(RenewalError::NoAnswer)),
                move |driver, reply| {
                    let outcome = match reply {
                        Ok(tokens) => RenewalOutcome::Granted(driver.vault.store(tokens)),
                        Err(RenewalError::Denied) => RenewalOutcome::Denied,
                        Err(RenewalError::NoConnection) => RenewalOutcome::NotSpent,
                        Err(RenewalError::NoAnswer) => RenewalOutcome::Unknown,
                    };
                    driver.broker.renewal_ended(&renewal.id, &outcome, SystemTime::now())
                },
            );
        }
        for prompt in actions.prompt {
            let id = prompt.id;
            self.in_background(
                move |backend| survive(|| backend.prompt(id, &prompt.account, &prompt.access)).flatten(),
                move |driver, reply| {
                    let outcome = match reply {
                        Some(tokens) => PromptOutcome::Granted(driver.vault.store(tokens)),
                        None => PromptOutcome::Dismissed,
                    };
                    driver.broker.prompt_ended(&id, &outcome, SystemTime::now())
                },
            );
        }
        for id in actions.close_prompt {
            let backend = self.backend.clone();
            thread::spawn(move || backend.close_prompt(id));
        }
        if let Some(save) = actions.save {
            let store = self.store.clone().expect("a broker only saves if there's a store");
            let secrets = save.labels.iter().map(|label| (label.clone(), self.vault.secrets[label].clone())).collect();
            let stored = Stored { record: save.record, secrets, label_key: self.vault.key };
            let saving = self.in_background(
                move |_| match survive(|| store.replace(stored)) {
                    Some(Ok(())) => SaveOutcome::Stored,
                    Some(Err(_)) | None => SaveOutcome::Failed,
                },
                move |driver, outcome| driver.broker.save_ended(save.id, outcome, SystemTime::now()),
            );
            self.last_save = JoinOnDrop(Some(saving));
        }

        let in_use = self.broker.labels_in_use()?;
        self.vault.secrets.retain(|label, _| in_use.contains(label));
        Ok(actions.next_poll)
    }

    /// Does slow work on a thread of its own, and then reports its result on the driver's.
    fn in_background<T: Send + 'static>(
        &self,
        work: impl FnOnce(&dyn Backend) -> T + Send + 'static,
        report: impl FnOnce(&mut Driver, T) -> Result<(), CallError> + Send + 'static,
    ) -> JoinHandle<()> {
        let (backend, jobs) = (self.backend.clone(), self.jobs.clone());
        thread::spawn(move || {
            let result = work(&*backend);
            if let Some(jobs) = jobs.upgrade() {
                jobs.send(Message::Reply(Box::new(|driver| report(driver, result)))).expect("the driver is running");
            }
        })
    }
}

/// Runs the example in README.md as a test.
#[cfg(doctest)]
#[doc = include_str!("../../../README.md")]
struct Readme;

#[cfg(test)]
mod tests {
    use super::fake_server::{access, FakeServer};
    use super::*;

    #[test]
    fn a_call_that_panics_leaves_no_request_open() {
        let (server, mail) = (Arc::new(FakeServer::default()), access(&["mail"], 1));
        let client = Client::start(&Settings::with_defaults(), server.clone(), Duration::from_secs(60)).unwrap();
        let session = client.sign_in(server.issue("ann", &mail));
        let call = || client.call::<()>(session, mail, Mode::Background, |_| panic!("a planted bug"));
        assert!(thread::scope(|scope| scope.spawn(call).join()).is_err());
        assert_eq!(client.on_driver(|driver| Ok(driver.callers.len())), 0);
    }
}
