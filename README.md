# drain

Learns the fixed wording and variable slots in a stream of messages, by the Drain method.
