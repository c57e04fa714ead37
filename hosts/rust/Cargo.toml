[package]
name = "editors"
version = "0.1.0"
edition = "2021"

[dependencies]
stet_fresheyes = { path = "../../dist/rust" }
