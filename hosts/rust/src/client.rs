//! What callers use. Each method hands a job to the driver's thread, and waits for its result.

use std::sync::mpsc::{channel, Sender};
use std::sync::Arc;
use std::thread;
use std::time::{Duration, Instant, SystemTime};

use stet_broker::stet::CallError;
use stet_broker::{Access, Broker, Mode, OpenSession, Reason, Rejection, RequestId, SessionId, Settings};

use crate::driver::{Driver, Job, JoinOnDrop, Message};
use crate::vault::{Credential, Vault};
use crate::{Backend, Store, Tokens};

#[derive(Debug, PartialEq)]
pub enum CallFailure {
    Refused(Reason),
    TimedOut,
}

/// Dropping the last clone waits for any save that's under way, so that it can't overwrite a later client's.
#[derive(Clone)]
pub struct Client {
    messages: Arc<Sender<Message>>,
    /// This has to come after `messages`, since the driver only stops once that's been dropped.
    _driver: Arc<JoinOnDrop>,
    patience: Duration,
}

impl Client {
    /// Starts a client that saves nothing. `patience` is how long a call waits for a token.
    pub fn start(settings: &Settings, backend: Arc<dyn Backend>, patience: Duration) -> Result<Client, CallError> {
        Ok(Client::drive(Broker::new(settings)?, Vault::new(), None, backend, patience))
    }

    /// Starts a client that saves, with the sessions that are in the store. Fails if those can't be read.
    pub fn start_with_store(
        settings: &Settings,
        backend: Arc<dyn Backend>,
        store: Arc<dyn Store>,
        patience: Duration,
    ) -> Result<Client, Box<dyn std::error::Error>> {
        let (broker, vault) = match store.load()? {
            Some(stored) => (Broker::restore(&stored.record, settings, SystemTime::now())?, Vault::restore(stored)),
            None => (Broker::saving(settings)?, Vault::new()),
        };
        if !broker.labels_in_use()?.iter().all(|label| vault.has_intact(label)) {
            return Err("a stored secret is missing or damaged".into());
        }
        Ok(Client::drive(broker, vault, Some(store), backend, patience))
    }

    fn drive(
        broker: Broker,
        vault: Vault,
        store: Option<Arc<dyn Store>>,
        backend: Arc<dyn Backend>,
        patience: Duration,
    ) -> Client {
        let (messages, running) = Driver::spawn(broker, vault, store, backend);
        Client { messages, _driver: Arc::new(running), patience }
    }

    pub fn open_sessions(&self) -> Vec<OpenSession> {
        self.on_driver(|driver| driver.broker.open_sessions())
    }

    pub fn is_safe_to_quit(&self) -> bool {
        self.on_driver(|driver| driver.broker.is_safe_to_quit())
    }

    /// Stops renewals from starting, and waits until it's safe to quit. Returns false if patience runs out first. To
    /// carry on instead of quitting, call `wake`.
    pub fn prepare_to_quit(&self) -> bool {
        self.sleep();
        let start = Instant::now();
        while !self.is_safe_to_quit() {
            if start.elapsed() >= self.patience {
                return false;
            }
            thread::sleep(Duration::from_millis(5));
        }
        true
    }

    pub fn sign_in(&self, tokens: Tokens) -> SessionId {
        self.on_driver(|driver| driver.broker.sign_in(&driver.vault.store(tokens), SystemTime::now()))
    }

    pub fn sign_out(&self, session: SessionId) {
        self.on_driver(move |driver| driver.broker.sign_out(session))
    }

    pub fn sleep(&self) {
        self.on_driver(|driver| driver.broker.sleep())
    }

    pub fn wake(&self) {
        self.on_driver(|driver| driver.broker.wake(SystemTime::now()))
    }

    /// Calls `send` with a suitable secret, and again with another if the server rejects it.
    pub fn call<T>(
        &self,
        session: SessionId,
        need: Access,
        mode: Mode,
        send: impl Fn(&str) -> Result<T, Rejection>,
    ) -> Result<T, CallFailure> {
        let (caller, answers) = channel();
        let request = self.on_driver(move |driver| driver.open(session, &need, mode, caller));
        let request = request.ok_or(CallFailure::Refused(Reason::SignedOut))?;
        let open = OpenRequest { client: self, request };
        let result = loop {
            let Ok(answer) = answers.recv_timeout(self.patience) else { break Err(CallFailure::TimedOut) };
            let Credential { label, secret } = answer.map_err(CallFailure::Refused)?;
            match send(&secret) {
                Ok(response) => break Ok(response),
                Err(why) => self.on_driver(move |driver| driver.broker.rejected(&request, &label, &why)),
            }
        };
        drop(open);

        // The session may have been signed out while the response was on its way.
        match answers.try_recv() {
            Ok(Err(reason)) => Err(CallFailure::Refused(reason)),
            _ => result,
        }
    }

    pub(crate) fn on_driver<T: Send + 'static>(
        &self,
        job: impl FnOnce(&mut Driver) -> Result<T, CallError> + Send + 'static,
    ) -> T {
        let (sender, result) = channel();
        let job: Job = Box::new(move |driver| {
            sender.send(job(driver)?).expect("the caller waits for this");
            Ok(())
        });
        self.messages.send(Message::Call(job)).expect("the driver runs as long as a client does");
        result.recv().expect("the driver runs every job")
    }
}

/// Finishes a request when it's dropped, so that even a call that panics leaves nothing behind.
struct OpenRequest<'a> {
    client: &'a Client,
    request: RequestId,
}

impl Drop for OpenRequest<'_> {
    fn drop(&mut self) {
        let request = self.request;
        self.client.on_driver(move |driver| driver.finish(&request));
    }
}
