[package]
name = "desktop_client"
version = "0.1.0"
edition = "2021"

[dependencies]
stet_broker = { path = "../../dist/rust" }
