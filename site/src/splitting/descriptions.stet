// Finds each description, which is a phrase after a comma that describes the object before it.
