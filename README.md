# Something on Your Shoe

A stealth game for the terminal. The keynote speaker has walked on trailing twenty sheets of toilet paper, and you are the stagehand.
