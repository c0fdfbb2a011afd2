{"title":"Lamp","log":{"verdicts":[],"notes":[[0,"seen"]]},"issued":[{"text":"It shall glow.","choices":{},"items":[{"id":0,"requirement":{"wording":"It shall glow.","own_words":"It shall glow","section":"","clause":"","force":"mandatory","spans":[{"from":0,"to":13}],"queries":[]}}]},{"text":"It shall burn.","choices":{},"items":[{"id":0,"requirement":{"wording":"It shall burn.","own_words":"It shall burn","section":"","clause":"","force":"mandatory","spans":[{"from":0,"to":13}],"queries":[]}}]}],"identifiers":{"entries":[{"requirement":{"wording":"It shall burn.","own_words":"It shall burn","section":"","clause":"","force":"mandatory","spans":[{"from":0,"to":13}],"queries":[]},"is_retired":false}]}}