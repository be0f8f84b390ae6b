# Matrix Include Merger
A library that expands a job matrix from a file and the fragments that it imports, for a job runner written in Rust.
