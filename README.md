# Fading front page
A library for a news aggregator's Go server. It ranks stories by votes that fade, and fills a front page under limits per publisher and topic. SPEC.md has the brief, and NOTES.md the rules.
