//! Stands in for the disk.

use std::io;
use std::sync::{Arc, Mutex, MutexGuard, RwLock};
use std::thread;
use std::time::Duration;

use crate::{Store, Stored};

#[derive(Default)]
pub struct FakeStore {
    disk: Mutex<Disk>,
    /// Saves can't end while this is locked for writing.
    pub gate: RwLock<()>,
}

#[derive(Default)]
pub struct Disk {
    pub stored: Option<Stored>,
    pub saves: usize,
    /// How each save fails.
    pub fault: Option<Fault>,
    /// How long the next save takes before it writes.
    pub next_delay: Option<Duration>,
}

#[derive(Clone, Copy, PartialEq)]
pub enum Fault {
    BeforeWriting,
    AfterWriting,
    Panic,
}

impl FakeStore {
    pub fn disk(&self) -> MutexGuard<'_, Disk> {
        self.disk.lock().unwrap()
    }

    /// Returns what the next run would find if the program ended now. The old client can't write to that.
    pub fn after_exit(&self) -> Arc<FakeStore> {
        let next = FakeStore::default();
        next.disk().stored = self.disk().stored.clone();
        Arc::new(next)
    }
}

impl Store for FakeStore {
    fn load(&self) -> io::Result<Option<Stored>> {
        Ok(self.disk().stored.clone())
    }

    fn replace(&self, stored: Stored) -> io::Result<()> {
        let delay = self.disk().next_delay.take();
        thread::sleep(delay.unwrap_or_default());
        let mut disk = self.disk();
        let fault = disk.fault;
        disk.saves += 1;
        if fault != Some(Fault::BeforeWriting) {
            disk.stored = Some(stored);
        }
        drop(disk);
        let _open = self.gate.read().unwrap();
        match fault {
            None => Ok(()),
            Some(Fault::Panic) => panic!("a planted bug in a save"),
            Some(_) => Err(io::ErrorKind::StorageFull.into()),
        }
    }
}
