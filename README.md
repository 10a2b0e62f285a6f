# Why the Stars Smear

A tracking display for a ranch of remote telescopes.
