# Machining Within Tool Life

An HTTP service that gives machining cells only as many parts as their cutting tools can finish, and traces suspect parts when a tool breaks.
