//! Sends bursts of requests from many threads, and prints what each burst cost.

use std::sync::Arc;
use std::thread;
use std::time::Duration;

use desktop_client::fake_server::{access, FakeServer};
use desktop_client::Client;
use stet_broker::{stet::CallError, Access, Mode, Settings};

fn main() -> Result<(), CallError> {
    let server = Arc::new(FakeServer::default());
    let client = Client::start(&Settings::with_defaults(), server.clone(), Duration::from_secs(30))?;
    let mail = access(&["mail"], 1);
    let session = client.sign_in(server.issue("ann", &mail));

    let burst = |title: &str, need: &Access| {
        let call = || client.call(session, need.clone(), Mode::Interactive, |secret| server.serve(secret, need));
        let served = thread::scope(|scope| {
            let calls: Vec<_> = (0..50).map(|_| scope.spawn(call)).collect();
            calls.into_iter().filter_map(|call| call.join().unwrap().ok()).count()
        });
        let books = server.books();
        println!("{title:<18} served {served:>2} of 50, renewals so far {}, prompts {}", books.renewals, books.prompts);
    };

    burst("signed in", &mail);
    server.revoke_access_tokens();
    burst("token revoked", &mail);
    burst("needs a second key", &access(&["pay"], 2));
    client.sign_out(session);
    burst("signed out", &mail);
    Ok(())
}
