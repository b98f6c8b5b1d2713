# apart

Runs a build with its output and its errors on separate pseudo-terminals, and keeps both in one log.
