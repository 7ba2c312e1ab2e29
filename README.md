# retake

Retakes a manual's screenshots.
