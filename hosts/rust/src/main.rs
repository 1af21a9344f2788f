//! Sends bursts of requests from many threads, with a restart between two of them, and prints what each burst cost.

use std::error::Error;
use std::sync::Arc;
use std::thread;
use std::time::Duration;

use desktop_client::fake_server::{access, FakeServer};
use desktop_client::fake_store::FakeStore;
use desktop_client::Client;
use stet_broker::{Access, Mode, Settings};

fn main() -> Result<(), Box<dyn Error>> {
    let server = Arc::new(FakeServer::default());
    let store = Arc::new(FakeStore::default());
    let patience = Duration::from_secs(30);
    let start = || Client::start_with_store(&Settings::with_defaults(), server.clone(), store.clone(), patience);
    let client = start()?;
    let mail = access(&["mail"], 1);
    let session = client.sign_in(server.issue("ann", &mail));

    let burst = |client: &Client, title: &str, need: &Access| {
        let call = || client.call(session, need.clone(), Mode::Interactive, |secret| server.serve(secret, need));
        let served = thread::scope(|scope| {
            let calls: Vec<_> = (0..50).map(|_| scope.spawn(call)).collect();
            calls.into_iter().filter_map(|call| call.join().unwrap().ok()).count()
        });
        let books = server.books();
        println!("{title:<18} served {served:>2} of 50, renewals so far {}, prompts {}", books.renewals, books.prompts);
    };

    burst(&client, "signed in", &mail);
    server.revoke_access_tokens();
    burst(&client, "token revoked", &mail);
    burst(&client, "needs a second key", &access(&["pay"], 2));

    assert!(client.prepare_to_quit());
    drop(client);
    let client = start()?;
    burst(&client, "restarted", &mail);
    server.revoke_access_tokens();
    burst(&client, "revoked again", &mail);
    client.sign_out(session);
    burst(&client, "signed out", &mail);
    assert!(client.prepare_to_quit());
    Ok(())
}
