# Notes

## Open questions
- **What should a client do about a dropped completion?** The bytes may be in storage already, so resubmitting could store them twice. SPEC.md leaves the ring's format open, so this ring has a second kind of entry, a *query*, which asks how many bytes a write stored. A real ring without one leaves a client no safe choice but to abandon the write.
- **Does an abandoned request break "the bytes stored equal the requested bytes"?** SPEC.md asks for both. Here an abandoned request may have stored just a first part of its bytes, each once and with no gap. The verdict says ABANDONED for such a run, and not PASS or FAIL.
- **How does a developer bring their own client or scripts?** SPEC.md gives no format for either, so both are part of the source.

## Rules that must always hold
1. A resubmission starts at the original offset plus the bytes already completed, never earlier and never later.
2. No byte is stored twice or skipped, and a request that's completed has exactly its bytes in storage.
3. No completion reports more bytes than were submitted.
4. Every submission ends up completed, resubmitted or reported as abandoned. None is silently lost.
5. The verdict never passes a run that broke one of those rules.
