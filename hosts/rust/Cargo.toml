[package]
name = "list-jobs"
version = "0.1.0"
edition = "2021"

[dependencies]
stet_matrix_merger = { path = "../../dist/rust" }
