{"title":"Fan","log":{"verdicts":[[0,{"has_passed":true,"wording":"It shall spin.","section":""}]],"notes":[]},"issued":[{"text":"It shall spin.","choices":{},"items":[{"id":0,"requirement":{"wording":"It shall spin.","own_words":"It shall spin","section":"","clause":"","force":"mandatory","spans":[{"from":0,"to":13}],"queries":[]}}]}],"identifiers":{"entries":[{"requirement":{"wording":"It shall spin.","own_words":"It shall spin","section":"","clause":"","force":"mandatory","spans":[{"from":0,"to":13}],"queries":[]},"is_retired":false}]}}