.alert { overflow-wrap: anywhere; }
