# framequeue

Replays a 3D viewport's drawing times through different display buffer arrangements. SPEC.md says
what it's for, and NOTES.md has the rules that it keeps.
