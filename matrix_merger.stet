// Expands a job matrix from a file and the fragments that it imports.
