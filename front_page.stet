// Ranks stories by votes that fade, and fills a front page with them.
