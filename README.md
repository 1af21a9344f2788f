# Access token renewal broker
A library for a Rust client, which coordinates the renewal of short-lived tokens for many waiting
requests. SPEC.md has the brief, and NOTES.md the rules.
