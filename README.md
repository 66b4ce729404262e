# Consensus Among Strangers

Servers that each know only a few others find a core group from their contact lists, and the core
chooses one compatibility baseline for everyone. SPEC.md has the brief, and NOTES.md the rules.
