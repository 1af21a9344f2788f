//! The thread that owns the broker. It reports what has happened, polls, and carries out what the poll returns.

use std::collections::{HashMap, VecDeque};
use std::panic::{catch_unwind, AssertUnwindSafe};
use std::sync::mpsc::{channel, Receiver, RecvTimeoutError, Sender};
use std::sync::{Arc, Weak};
use std::thread::{self, JoinHandle};
use std::time::{Duration, SystemTime};

use stet_broker::stet::{CallError, Error};
use stet_broker::{
    Access, Broker, Mode, Prompt, PromptId, PromptOutcome, Reason, Refusal, Renewal, RenewalId, RenewalOutcome,
    RequestId, Resume, Save, SaveOutcome, SessionId,
};

use crate::vault::{Credential, Vault};
use crate::{Backend, RenewalError, Store};

pub type Job = Box<dyn FnOnce(&mut Driver) -> Result<(), CallError> + Send>;
type Caller = Sender<Result<Credential, Reason>>;

pub enum Message {
    /// From a caller, whose thread waits for it.
    Call(Job),
    /// From a renewal, a prompt or a save that has ended.
    Reply(Job),
}

pub struct Driver {
    pub broker: Broker,
    pub vault: Vault,
    store: Option<Arc<dyn Store>>,
    /// The broker gives one save at a time, so no other can still write.
    last_save: JoinOnDrop,
    pub callers: HashMap<RequestId, Caller>,
    pub backend: Arc<dyn Backend>,
    /// The way back to this driver's inbox. It's weak, so that the driver stops when the last client is dropped.
    replies: Weak<Sender<Message>>,
}

impl Driver {
    /// Starts the driver's thread, which runs until the sender that's returned has been dropped.
    pub fn spawn(
        broker: Broker,
        vault: Vault,
        store: Option<Arc<dyn Store>>,
        backend: Arc<dyn Backend>,
    ) -> (Arc<Sender<Message>>, JoinOnDrop) {
        let (messages, inbox) = channel();
        let messages = Arc::new(messages);
        let driver = Driver {
            broker,
            vault,
            store,
            last_save: JoinOnDrop(None),
            callers: HashMap::new(),
            backend,
            replies: Arc::downgrade(&messages),
        };
        let running = thread::spawn(move || driver.run(inbox).expect("the broker accepts the driver's calls"));
        (messages, JoinOnDrop(Some(running)))
    }

    fn run(mut self, inbox: Receiver<Message>) -> Result<(), CallError> {
        let mut calls = VecDeque::new();
        loop {
            let now = self.report_replies(&inbox, &mut calls)?;
            let wait = match self.poll(now)? {
                Some(time) => time.duration_since(SystemTime::now()).unwrap_or(Duration::ZERO),
                None => Duration::MAX,
            };
            match calls.pop_front().map_or_else(|| inbox.recv_timeout(wait), Ok) {
                Ok(Message::Call(job) | Message::Reply(job)) => job(&mut self)?,
                Err(RecvTimeoutError::Timeout) => {}
                Err(RecvTimeoutError::Disconnected) => return Ok(()),
            }
        }
    }

    /// Returns a time before which every reply has been reported, so that a poll for that time cancels none of them.
    /// Calls are set aside, since busy callers could otherwise put that poll off for ever.
    fn report_replies(
        &mut self,
        inbox: &Receiver<Message>,
        calls: &mut VecDeque<Message>,
    ) -> Result<SystemTime, CallError> {
        loop {
            let now = SystemTime::now();
            match inbox.try_recv() {
                Ok(Message::Reply(job)) => job(self)?,
                Ok(call) => calls.push_back(call),
                Err(_) => return Ok(now),
            }
        }
    }

    /// Returns none if the session is signed out.
    pub fn open(
        &mut self,
        session: SessionId,
        need: &Access,
        mode: Mode,
        caller: Caller,
    ) -> Result<Option<RequestId>, CallError> {
        match self.broker.request(session, need, mode) {
            Ok(request) => {
                self.callers.insert(request, caller);
                Ok(Some(request))
            }
            Err(Error::Failed(_signed_out)) => Ok(None),
            Err(Error::Call(error)) => Err(error),
        }
    }

    pub fn finish(&mut self, request: &RequestId) -> Result<(), CallError> {
        self.callers.remove(request);
        self.broker.finish(request)
    }

    /// Does what the broker says, and returns when to ask it again.
    pub fn poll(&mut self, now: SystemTime) -> Result<Option<SystemTime>, CallError> {
        let actions = self.broker.poll(now)?;
        actions.resume.into_iter().for_each(|resume| self.resume(resume));
        actions.refuse.into_iter().for_each(|refusal| self.refuse(refusal));
        actions.cancel_renewal.into_iter().for_each(|id| self.cancel_renewal(id));
        actions.renew.into_iter().for_each(|renewal| self.renew(renewal));
        actions.prompt.into_iter().for_each(|prompt| self.prompt(prompt));
        actions.close_prompt.into_iter().for_each(|id| self.close_prompt(id));
        if let Some(save) = actions.save {
            self.save(save);
        }
        self.vault.erase_all_but(&self.broker.labels_in_use()?);
        Ok(actions.next_poll)
    }

    fn resume(&self, resume: Resume) {
        let secret = self.vault.secret(&resume.token);
        // A send to a caller only fails if nobody is listening.
        let _ = self.callers[&resume.request].send(Ok(Credential { label: resume.token, secret }));
    }

    fn refuse(&mut self, refusal: Refusal) {
        let caller = self.callers.remove(&refusal.request).expect("only an open request is refused");
        let _ = caller.send(Err(refusal.reason));
    }

    fn cancel_renewal(&self, id: RenewalId) {
        let backend = self.backend.clone();
        thread::spawn(move || backend.cancel_renewal(id));
    }

    fn renew(&self, renewal: Renewal) {
        let (id, secret) = (renewal.id, self.vault.secret(&renewal.token.label));
        self.in_background(
            self.backend.clone(),
            move |backend| backend.renew(id, &secret),
            move |driver, reply| {
                let outcome = match reply {
                    Some(Ok(tokens)) => RenewalOutcome::Granted(driver.vault.store(tokens)),
                    Some(Err(RenewalError::Denied)) => RenewalOutcome::Denied,
                    Some(Err(RenewalError::NoConnection)) => RenewalOutcome::NotSpent,
                    Some(Err(RenewalError::NoAnswer)) | None => RenewalOutcome::Unknown,
                };
                driver.broker.renewal_ended(&id, &outcome, SystemTime::now())
            },
        );
    }

    fn prompt(&self, prompt: Prompt) {
        let id = prompt.id;
        self.in_background(
            self.backend.clone(),
            move |backend| backend.prompt(id, &prompt.account, &prompt.access),
            move |driver, reply| {
                let outcome = match reply.flatten() {
                    Some(tokens) => PromptOutcome::Granted(driver.vault.store(tokens)),
                    None => PromptOutcome::Dismissed,
                };
                driver.broker.prompt_ended(&id, &outcome, SystemTime::now())
            },
        );
    }

    fn close_prompt(&self, id: PromptId) {
        let backend = self.backend.clone();
        thread::spawn(move || backend.close_prompt(id));
    }

    fn save(&mut self, save: Save) {
        let stored = self.vault.to_stored(save.record, &save.labels);
        let saving = self.in_background(
            self.store.clone().expect("a broker only saves if there's a store"),
            move |store| store.replace(stored),
            move |driver, reply| {
                let outcome = match reply {
                    Some(Ok(())) => SaveOutcome::Stored,
                    Some(Err(_)) | None => SaveOutcome::Failed,
                };
                driver.broker.save_ended(save.id, outcome, SystemTime::now())
            },
        );
        self.last_save = JoinOnDrop(Some(saving));
    }

    /// Calls the backend or the store on a thread of its own, and then reports its reply on the driver's. The reply is
    /// none if the call panicked, though the panic's message is still printed.
    fn in_background<S: Send + Sync + ?Sized + 'static, T: Send + 'static>(
        &self,
        service: Arc<S>,
        call: impl FnOnce(&S) -> T + Send + 'static,
        report: impl FnOnce(&mut Driver, Option<T>) -> Result<(), CallError> + Send + 'static,
    ) -> JoinHandle<()> {
        let replies = self.replies.clone();
        thread::spawn(move || {
            let reply = catch_unwind(AssertUnwindSafe(|| call(&service))).ok();
            if let Some(replies) = replies.upgrade() {
                replies.send(Message::Reply(Box::new(|driver| report(driver, reply)))).expect("the driver is running");
            }
        })
    }
}

/// Waits for a thread to end when it's dropped.
pub struct JoinOnDrop(Option<JoinHandle<()>>);

impl Drop for JoinOnDrop {
    fn drop(&mut self) {
        if let Some(thread) = self.0.take() {
            // If it panicked, its message has been printed.
            let _ = thread.join();
        }
    }
}
