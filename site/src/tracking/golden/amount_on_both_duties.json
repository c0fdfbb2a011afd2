{"title":"Fan","log":{"verdicts":[],"notes":[]},"issued":[{"text":"It shall hum and use no more than 5 W.","choices":{},"items":[{"id":0,"requirement":{"wording":"It shall hum no more than 5 W.","own_words":"hum","section":"","clause":"","force":"mandatory","spans":[{"from":0,"to":12},{"from":21,"to":37}],"queries":[]}},{"id":1,"requirement":{"wording":"It shall use no more than 5 W.","own_words":"use","section":"","clause":"","force":"mandatory","spans":[{"from":0,"to":8},{"from":17,"to":37}],"queries":[]}}]}],"identifiers":{"entries":[{"requirement":{"wording":"It shall hum no more than 5 W.","own_words":"hum","section":"","clause":"","force":"mandatory","spans":[{"from":0,"to":12},{"from":21,"to":37}],"queries":[]},"is_retired":false},{"requirement":{"wording":"It shall use no more than 5 W.","own_words":"use","section":"","clause":"","force":"mandatory","spans":[{"from":0,"to":8},{"from":17,"to":37}],"queries":[]},"is_retired":false}]}}