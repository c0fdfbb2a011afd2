{"title":"","log":{"verdicts":[[3,{"has_passed":false,"wording":"It shall stop.","section":"2 Pump › 2.1 Timing","context":[]}],[0,{"has_passed":true,"wording":"It shall stop.","section":"3 In service","context":["3 In service"]}],[2,{"has_passed":true,"wording":"It shall hum in 5 s.","section":"5 ms tick","context":[]}]],"notes":[[3,"slow"]]},"draft":{"text":"# Spec\n\n## 2 Pump\n\n### 2.1 Timing\n\nIt shall stop gently.\n\n## 3  In service\n\nIt shall stop.\n\n## 5 ms tick\n\nIt shall hum in 5 s.","choices":{},"rulings":{"2 Pump › 2.1 Timing\nIt shall stop gently.":null},"attachments":[{"context":{"at":61,"words":"3 In service","section":"3 In service"},"target":{"at":61,"words":"3 In service","section":"3 In service"}}],"taken_back":[]},"issued":[{"text":"# Spec\n\n## 3  In service\n\nIt shall stop. It shall rust.\n\n## 5 ms tick\n\nIt shall hum in 5 s.","choices":{},"rulings":{},"attachments":[{"context":{"at":11,"words":"3 In service","section":"3 In service"},"target":{"at":11,"words":"3 In service","section":"3 In service"}}],"items":[{"id":0,"requirement":{"wording":"It shall stop.","own_words":"It shall stop","section":"3 In service","clause":"","force":"mandatory","spans":[{"from":26,"to":39}],"queries":[],"context":["3 In service"],"context_spans":[[{"from":11,"to":24}]]}},{"id":1,"requirement":{"wording":"It shall rust.","own_words":"It shall rust","section":"3 In service","clause":"","force":"mandatory","spans":[{"from":41,"to":54}],"queries":[],"context":["3 In service"],"context_spans":[[{"from":11,"to":24}]]}},{"id":2,"requirement":{"wording":"It shall hum in 5 s.","own_words":"It shall hum in 5 s","section":"5 ms tick","clause":"","force":"mandatory","spans":[{"from":71,"to":90}],"queries":[],"context":[],"context_spans":[]}}]},{"text":"# Spec\n\n## 2 Pump\n\n### 2.1 Timing\n\nIt shall stop.\n\n## 3  In service\n\nIt shall stop.\n\n## 5 ms tick\n\nIt shall hum in 5 s.","choices":{},"rulings":{},"attachments":[{"context":{"at":54,"words":"3 In service","section":"3 In service"},"target":{"at":54,"words":"3 In service","section":"3 In service"}}],"items":[{"id":3,"requirement":{"wording":"It shall stop.","own_words":"It shall stop","section":"2 Pump › 2.1 Timing","clause":"","force":"mandatory","spans":[{"from":35,"to":48}],"queries":[],"context":[],"context_spans":[]}},{"id":0,"requirement":{"wording":"It shall stop.","own_words":"It shall stop","section":"3 In service","clause":"","force":"mandatory","spans":[{"from":69,"to":82}],"queries":[],"context":["3 In service"],"context_spans":[[{"from":54,"to":67}]]}},{"id":2,"requirement":{"wording":"It shall hum in 5 s.","own_words":"It shall hum in 5 s","section":"5 ms tick","clause":"","force":"mandatory","spans":[{"from":99,"to":118}],"queries":[],"context":[],"context_spans":[]}}]}],"identifiers":{"entries":[{"requirement":{"wording":"It shall stop.","own_words":"It shall stop","section":"3 In service","clause":"","force":"mandatory","spans":[{"from":69,"to":82}],"queries":[],"context":["3 In service"],"context_spans":[[{"from":54,"to":67}]]},"is_retired":false},{"requirement":{"wording":"It shall rust.","own_words":"It shall rust","section":"3 In service","clause":"","force":"mandatory","spans":[{"from":41,"to":54}],"queries":[],"context":["3 In service"],"context_spans":[[{"from":11,"to":24}]]},"is_retired":true},{"requirement":{"wording":"It shall hum in 5 s.","own_words":"It shall hum in 5 s","section":"5 ms tick","clause":"","force":"mandatory","spans":[{"from":99,"to":118}],"queries":[],"context":[],"context_spans":[]},"is_retired":false},{"requirement":{"wording":"It shall stop.","own_words":"It shall stop","section":"2 Pump › 2.1 Timing","clause":"","force":"mandatory","spans":[{"from":35,"to":48}],"queries":[],"context":[],"context_spans":[]},"is_retired":false}]}}
