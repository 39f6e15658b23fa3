# Notes That Quiz Back

A study notes editor for the terminal, in which marked phrases become fill-in questions.
