{"languages":{"by_id":[[0,{"code":"fr","name":"French","plurals":"french_with_many","origin":"source"}],[1,{"code":"pl","name":"Polish","plurals":"polish","origin":{"translated":0}}]],"next_id":2},"phrases":{"days":{"note":"","is_counted":true,"wordings":[[{"language":0,"form":"one"},{"text":"un jour"}],[{"language":0,"form":"other"},{"text":"{count} jours"}],[{"language":1,"form":"many"},{"text":"{count} dni","against":{"slot":{"language":0,"form":"many"},"text":""}}]]}}}
