# Notes

## Open questions
- **May held bytes be acknowledged, or given up on after a while?** They may turn out to be a name, so either would break one of the spec's promises, and neither is done. The cost is that a sender which stops on a possible partial match, and waits for an acknowledgment or a reply before it sends more, waits forever. A real TCP sender can do that, through Nagle's algorithm or a congestion window of one packet.
- **Should a packet that arrives after a gap be kept?** Its new numbers depend on the missing bytes, and the spec says that only a possible partial match is held back. So its bytes are dropped, and the sender has to send them again.
- **Should names match in any case, or only as whole host names?** The spec says "replacing the names in the whole stream", so they match as exact bytes, anywhere. `OLD.example` isn't `old.example`, and `gold.example` contains it.

## Rules that must always hold
1. The receiver gets exactly what replacing the names in the whole stream would give.
2. A retransmission yields the same edited bytes at the same numbers, however it's cut.
3. A name is never acknowledged to the sender until its entire replacement has been acknowledged.
4. Only a possible partial match is held back.
5. Confirmed edits are forgotten, so memory doesn't grow with the length of the stream.
6. The receiver is never sent more than its window has room for.
7. A sender that keeps sending and retransmitting gets its whole stream through, whatever was lost and however small the window is.
