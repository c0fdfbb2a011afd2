{"title":"","log":{"verdicts":[[0,{"has_passed":true,"wording":"The fan shall run.","section":"3 Maintenance","context":["These requirements apply only in maintenance mode."]}]],"notes":[[0,"ran"]]},"issued":[{"text":"# Spec\n\n## 3 Maintenance\n\nThese requirements apply only in maintenance mode.\n\nThe fan shall run.","choices":{},"rulings":{},"attachments":[{"context":{"at":26,"words":"These requirements apply only in maintenance mode.","section":"3 Maintenance"},"target":{"at":11,"words":"3 Maintenance","section":"3 Maintenance"}}],"items":[{"id":0,"requirement":{"wording":"The fan shall run.","own_words":"The fan shall run","section":"3 Maintenance","clause":"","force":"mandatory","spans":[{"from":78,"to":95}],"queries":[],"context":["These requirements apply only in maintenance mode."],"context_spans":[[{"from":26,"to":76}]]}}]}],"identifiers":{"entries":[{"requirement":{"wording":"The fan shall run.","own_words":"The fan shall run","section":"3 Maintenance","clause":"","force":"mandatory","spans":[{"from":78,"to":95}],"queries":[],"context":["These requirements apply only in maintenance mode."],"context_spans":[[{"from":26,"to":76}]]},"is_retired":false}]}}