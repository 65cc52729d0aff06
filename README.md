# Voice Command Fitting

An HTTP service that helps someone choose spoken home commands that their recognizer can tell apart.
