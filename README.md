# Chat Across the Wall
A chat relay for a bank, which keeps those who know of a private deal apart from colleagues who
trade its companies. SPEC.md has the brief, and NOTES.md has the rules.
