{"game":{"stet_version":2,"almanac":{"season":[{"day":"saturday","rent_due":false,"flood":true,"low_violet":false,"inspector":false,"wedding":false,"tired_crew":true,"goose":false,"kite":true},{"day":"sunday","rent_due":true,"flood":false,"low_violet":false,"inspector":true,"wedding":true,"tired_crew":true,"goose":true,"kite":true},{"day":"monday","rent_due":false,"flood":false,"low_violet":true,"inspector":false,"wedding":true,"tired_crew":false,"goose":true,"kite":false},{"day":"sunday","rent_due":true,"flood":true,"low_violet":true,"inspector":true,"wedding":false,"tired_crew":false,"goose":false,"kite":false},{"day":"sunday","rent_due":true,"flood":false,"low_violet":false,"inspector":true,"wedding":true,"tired_crew":false,"goose":true,"kite":false},{"day":"monday","rent_due":false,"flood":true,"low_violet":false,"inspector":false,"wedding":true,"tired_crew":true,"goose":true,"kite":true},{"day":"sunday","rent_due":true,"flood":true,"low_violet":true,"inspector":true,"wedding":false,"tired_crew":true,"goose":false,"kite":false}],"vacation":[{"day":"friday","rent_due":false,"flood":true,"low_violet":true,"inspector":true,"wedding":true,"tired_crew":false,"goose":true,"kite":true},{"day":"sunday","rent_due":false,"flood":true,"low_violet":true,"inspector":true,"wedding":true,"tired_crew":true,"goose":false,"kite":true},{"day":"monday","rent_due":true,"flood":true,"low_violet":false,"inspector":false,"wedding":true,"tired_crew":false,"goose":false,"kite":false},{"day":"friday","rent_due":true,"flood":false,"low_violet":false,"inspector":true,"wedding":false,"tired_crew":false,"goose":true,"kite":false},{"day":"sunday","rent_due":false,"flood":false,"low_violet":true,"inspector":false,"wedding":false,"tired_crew":true,"goose":true,"kite":true}],"coincidences":[{"trivia":{"has":"goose"},"fact":"wedding"},{"trivia":{"falls_on":"sunday"},"fact":"rent_due"}]},"stage":"home","answers":[false,false,false,true,false,true,false,true,true,true,true,false,true,false,true,false,false,true,true,true,false],"lessons":[],"objections":[{"letter":1,"dilemma":"town","answer":true},{"letter":1,"dilemma":"supper","answer":false},{"letter":2,"dilemma":"town","answer":false},{"letter":2,"dilemma":"supper","answer":false},{"letter":3,"dilemma":"town","answer":false},{"letter":3,"dilemma":"supper","answer":true},{"letter":4,"dilemma":"town","answer":true},{"letter":4,"dilemma":"supper","answer":true}]}}
