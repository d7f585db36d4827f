# Before the Jar Goes Off

An HTTP service that tracks opened beauty products across training stations. See SPEC.md.
