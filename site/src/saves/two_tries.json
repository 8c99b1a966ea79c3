{"game":{"stet_version":2,"almanac":{"season":[{"day":"saturday","rent_due":false,"flood":true,"low_violet":false,"inspector":false,"wedding":false,"tired_crew":true,"goose":false,"kite":true},{"day":"sunday","rent_due":true,"flood":false,"low_violet":false,"inspector":true,"wedding":true,"tired_crew":true,"goose":true,"kite":true},{"day":"monday","rent_due":false,"flood":false,"low_violet":true,"inspector":false,"wedding":true,"tired_crew":false,"goose":true,"kite":false},{"day":"sunday","rent_due":true,"flood":true,"low_violet":true,"inspector":true,"wedding":false,"tired_crew":false,"goose":false,"kite":false},{"day":"sunday","rent_due":true,"flood":false,"low_violet":false,"inspector":true,"wedding":true,"tired_crew":false,"goose":true,"kite":false},{"day":"monday","rent_due":false,"flood":true,"low_violet":false,"inspector":false,"wedding":true,"tired_crew":true,"goose":true,"kite":true},{"day":"sunday","rent_due":true,"flood":true,"low_violet":true,"inspector":true,"wedding":false,"tired_crew":true,"goose":false,"kite":false}],"vacation":[{"day":"friday","rent_due":false,"flood":true,"low_violet":true,"inspector":true,"wedding":true,"tired_crew":false,"goose":true,"kite":true},{"day":"sunday","rent_due":false,"flood":true,"low_violet":true,"inspector":true,"wedding":true,"tired_crew":true,"goose":false,"kite":true},{"day":"monday","rent_due":true,"flood":true,"low_violet":false,"inspector":false,"wedding":true,"tired_crew":false,"goose":false,"kite":false},{"day":"friday","rent_due":true,"flood":false,"low_violet":false,"inspector":true,"wedding":false,"tired_crew":false,"goose":true,"kite":false},{"day":"sunday","rent_due":false,"flood":false,"low_violet":true,"inspector":false,"wedding":false,"tired_crew":true,"goose":true,"kite":true}],"coincidences":[{"trivia":{"has":"goose"},"fact":"wedding"},{"trivia":{"falls_on":"sunday"},"fact":"rent_due"}]},"stage":"lessons","answers":[false,false,false,true,false,false,true,true,true,true,false,true,true,false,true,false,false,false,true,false,false],"lessons":[{"storm":{"day":"sunday","rent_due":false,"flood":true,"low_violet":true,"inspector":true,"wedding":true,"tired_crew":true,"goose":false,"kite":true},"dilemma":"violet","answer":true}],"objections":[],"past_tries":[{"lessons":[]},{"lessons":[{"storm":{"day":"sunday","rent_due":false,"flood":true,"low_violet":true,"inspector":true,"wedding":true,"tired_crew":true,"goose":false,"kite":true},"dilemma":"violet","answer":true},{"storm":{"day":"friday","rent_due":true,"flood":false,"low_violet":false,"inspector":true,"wedding":false,"tired_crew":false,"goose":true,"kite":false},"dilemma":"town","answer":false}]}]}}
