{"languages":{"by_id":[[0,{"code":"en","name":"English","plurals":"english","origin":"source"}],[1,{"code":"fr","name":"French","plurals":"french","origin":{"translated":0}}],[2,{"code":"fr-CA","name":"French (Canada)","plurals":"french","origin":{"regional":1}}],[3,{"code":"es","name":"Spanish","plurals":"english","origin":{"translated":0}}],[4,{"code":"ca","name":"Catalan","plurals":"english","origin":{"translated":3}}],[5,{"code":"pl","name":"Polish","plurals":"polish","origin":{"translated":0}}],[6,{"code":"ar","name":"Arabic","plurals":"arabic","origin":{"translated":0}}],[7,{"code":"en-GB","name":"English (UK)","plurals":"english","origin":{"regional":0}}]],"next_id":8},"phrases":{"trail.parking":{"note":"Labels the place where a trail starts.","is_counted":false,"wordings":[[{"language":0,"form":"other"},{"text":"Parking lot"}],[{"language":1,"form":"other"},{"text":"Parking","against":{"slot":{"language":0,"form":"other"},"text":"Parking lot"}}],[{"language":2,"form":"other"},{"text":"Stationnement","against":{"slot":{"language":1,"form":"other"},"text":"Parking"}}],[{"language":3,"form":"other"},{"text":"Aparcamiento","against":{"slot":{"language":0,"form":"other"},"text":"Parking lot"}}],[{"language":4,"form":"other"},{"text":"Aparcament","against":{"slot":{"language":3,"form":"other"},"text":"Aparcamiento"}}],[{"language":5,"form":"other"},{"text":"Parking","against":{"slot":{"language":0,"form":"other"},"text":"Parking lot"}}],[{"language":6,"form":"other"},{"text":"موقف السيارات","against":{"slot":{"language":0,"form":"other"},"text":"Parking lot"}}],[{"language":7,"form":"other"},{"text":"Car park","against":{"slot":{"language":0,"form":"other"},"text":"Parking lot"}}]]},"map.download":{"note":"A banner above a map that isn’t on the phone yet.","is_counted":false,"wordings":[[{"language":0,"form":"other"},{"text":"Download this map before you lose signal"}],[{"language":1,"form":"other"},{"text":"Téléchargez cette carte avant de partir","against":{"slot":{"language":0,"form":"other"},"text":"Download this map before you leave"}}],[{"language":3,"form":"other"},{"text":"Descarga este mapa antes de salir","against":{"slot":{"language":0,"form":"other"},"text":"Download this map before you leave"}}],[{"language":4,"form":"other"},{"text":"Baixa aquest mapa abans de sortir","against":{"slot":{"language":3,"form":"other"},"text":"Descarga este mapa antes de salir"}}],[{"language":6,"form":"other"},{"text":"نزّل هذه الخريطة قبل المغادرة","against":{"slot":{"language":0,"form":"other"},"text":"Download this map before you leave"}}],[{"language":5,"form":"other"},{"text":"Pobierz tę mapę, zanim stracisz zasięg","against":{"slot":{"language":0,"form":"other"},"text":"Download this map before you lose signal"}}]]},"share.email":{"note":"An item in the Share menu.","is_counted":false,"wordings":[[{"language":0,"form":"other"},{"text":"Share by email"}],[{"language":1,"form":"other"},{"text":"Partager par e-mail","against":{"slot":{"language":0,"form":"other"},"text":"Share by email"}}],[{"language":2,"form":"other"},{"text":"Envoyer par courriel","against":{"slot":{"language":1,"form":"other"},"text":"Envoyer par e-mail"}}],[{"language":3,"form":"other"},{"text":"Compartir por correo","against":{"slot":{"language":0,"form":"other"},"text":"Share by email"}}],[{"language":4,"form":"other"},{"text":"Comparteix per correu","against":{"slot":{"language":3,"form":"other"},"text":"Compartir por correo"}}],[{"language":5,"form":"other"},{"text":"Udostępnij e-mailem","against":{"slot":{"language":0,"form":"other"},"text":"Share by email"}}],[{"language":6,"form":"other"},{"text":"مشاركة عبر البريد","against":{"slot":{"language":0,"form":"other"},"text":"Share by email"}}]]},"trail.nearby":{"note":"The heading of the search results.","is_counted":true,"wordings":[[{"language":0,"form":"one"},{"text":"{count} trail nearby"}],[{"language":0,"form":"other"},{"text":"{count} trails nearby"}],[{"language":1,"form":"one"},{"text":"{count} sentier proche","against":{"slot":{"language":0,"form":"one"},"text":"{count} trail nearby"}}],[{"language":1,"form":"other"},{"text":"{count} sentiers proches","against":{"slot":{"language":0,"form":"other"},"text":"{count} trails nearby"}}],[{"language":3,"form":"one"},{"text":"{count} ruta cercana","against":{"slot":{"language":0,"form":"one"},"text":"{count} trail nearby"}}],[{"language":3,"form":"other"},{"text":"{count} rutas cercanas","against":{"slot":{"language":0,"form":"other"},"text":"{count} trails nearby"}}],[{"language":4,"form":"one"},{"text":"{count} ruta propera","against":{"slot":{"language":3,"form":"one"},"text":"{count} ruta cercana"}}],[{"language":5,"form":"one"},{"text":"{count} szlak w pobliżu","against":{"slot":{"language":0,"form":"one"},"text":"{count} trail nearby"}}],[{"language":5,"form":"few"},{"text":"{count} szlaki w pobliżu","against":{"slot":{"language":0,"form":"other"},"text":"{count} trails nearby"}}],[{"language":5,"form":"other"},{"text":"{count} szlaku w pobliżu","against":{"slot":{"language":0,"form":"other"},"text":"{count} trails nearby"}}],[{"language":6,"form":"zero"},{"text":"لا مسارات قريبة","against":{"slot":{"language":0,"form":"other"},"text":"{count} trails nearby"}}],[{"language":6,"form":"one"},{"text":"مسار قريب","against":{"slot":{"language":0,"form":"one"},"text":"{count} trail nearby"}}],[{"language":6,"form":"two"},{"text":"مساران قريبان","against":{"slot":{"language":0,"form":"other"},"text":"{count} trails nearby"}}],[{"language":6,"form":"few"},{"text":"{count} مسارات قريبة","against":{"slot":{"language":0,"form":"other"},"text":"{count} trails nearby"}}],[{"language":6,"form":"many"},{"text":"{count} مسارًا قريبًا","against":{"slot":{"language":0,"form":"other"},"text":"{count} trails nearby"}}],[{"language":6,"form":"other"},{"text":"{count} مسار قريب","against":{"slot":{"language":0,"form":"other"},"text":"{count} trails nearby"}}]]},"home.greeting":{"note":"The name is the hiker’s first name.","is_counted":false,"wordings":[[{"language":0,"form":"other"},{"text":"Welcome back, {name}"}],[{"language":1,"form":"other"},{"text":"Bon retour, {name}","against":{"slot":{"language":0,"form":"other"},"text":"Welcome back, {name}"}}],[{"language":3,"form":"other"},{"text":"Hola de nuevo, {name}","against":{"slot":{"language":0,"form":"other"},"text":"Welcome back, {name}"}}],[{"language":4,"form":"other"},{"text":"Hola de nou, {name}","against":{"slot":{"language":3,"form":"other"},"text":"Hola de nuevo, {name}"}}],[{"language":5,"form":"other"},{"text":"Witaj ponownie, {name}","against":{"slot":{"language":0,"form":"other"},"text":"Welcome back, {name}"}}],[{"language":6,"form":"other"},{"text":"مرحبًا بعودتك يا {name}","against":{"slot":{"language":0,"form":"other"},"text":"Welcome back, {name}"}}]]},"plan.weekend":{"note":"A button on the home screen.","is_counted":false,"wordings":[[{"language":0,"form":"other"},{"text":"Plan a hike this weekend"}],[{"language":1,"form":"other"},{"text":"Prévoir une randonnée ce week-end","against":{"slot":{"language":0,"form":"other"},"text":"Plan a hike this weekend"}}],[{"language":2,"form":"other"},{"text":"Prévoir une randonnée cette fin de semaine","against":{"slot":{"language":1,"form":"other"},"text":"Prévoir une randonnée ce week-end"}}],[{"language":3,"form":"other"},{"text":"Planea una ruta este fin de semana","against":{"slot":{"language":0,"form":"other"},"text":"Plan a hike this weekend"}}],[{"language":5,"form":"other"},{"text":"Zaplanuj wędrówkę na weekend","against":{"slot":{"language":0,"form":"other"},"text":"Plan a hike this weekend"}}],[{"language":7,"form":"other"},{"text":"Plan a walk this weekend","against":{"slot":{"language":0,"form":"other"},"text":"Plan a hike this weekend"}}]]},"weather.storm":{"note":"A notification during a hike, so keep it short.","is_counted":false,"wordings":[[{"language":0,"form":"other"},{"text":"Storm at {time}. Turn back?"}],[{"language":1,"form":"other"},{"text":"Orage à {time}. Faire demi-tour ?","against":{"slot":{"language":0,"form":"other"},"text":"Storm at {time}. Turn back?"}}],[{"language":3,"form":"other"},{"text":"Tormenta a las {time}. ¿Volver?","against":{"slot":{"language":0,"form":"other"},"text":"Storm at {time}. Turn back?"}}],[{"language":4,"form":"other"},{"text":"Tempesta a les {time}. Vols tornar?","against":{"slot":{"language":3,"form":"other"},"text":"Tormenta a las {time}. ¿Volver?"}}],[{"language":5,"form":"other"},{"text":"Burza o {time}. Zawrócić?","against":{"slot":{"language":0,"form":"other"},"text":"Storm at {time}. Turn back?"}}],[{"language":6,"form":"other"},{"text":"عاصفة عند {time}. هل تعود؟","against":{"slot":{"language":0,"form":"other"},"text":"Storm at {time}. Turn back?"}}]]},"trail.favorite":{"note":"The label of the star beside a trail’s name.","is_counted":false,"wordings":[[{"language":0,"form":"other"},{"text":"Add to favorites"}],[{"language":1,"form":"other"},{"text":"Ajouter aux favoris","against":{"slot":{"language":0,"form":"other"},"text":"Add to favorites"}}],[{"language":3,"form":"other"},{"text":"Añadir a favoritos","against":{"slot":{"language":0,"form":"other"},"text":"Add to favorites"}}],[{"language":4,"form":"other"},{"text":"Afegeix als preferits","against":{"slot":{"language":3,"form":"other"},"text":"Añadir a favoritos"}}],[{"language":5,"form":"other"},{"text":"Dodaj do ulubionych","against":{"slot":{"language":0,"form":"other"},"text":"Add to favorites"}}],[{"language":6,"form":"other"},{"text":"إضافة إلى المفضلة","against":{"slot":{"language":0,"form":"other"},"text":"Add to favorites"}}],[{"language":7,"form":"other"},{"text":"Add to favourites","against":{"slot":{"language":0,"form":"other"},"text":"Add to favorites"}}]]},"account.sign_out":{"note":"","is_counted":false,"wordings":[[{"language":0,"form":"other"},{"text":"Sign out"}],[{"language":3,"form":"other"},{"text":"Cerrar sesión","against":{"slot":{"language":0,"form":"other"},"text":"Sign out"}}],[{"language":4,"form":"other"},{"text":"Tanca la sessió","against":{"slot":{"language":3,"form":"other"},"text":"Cerrar sesión"}}],[{"language":5,"form":"other"},{"text":"Wyloguj się","against":{"slot":{"language":0,"form":"other"},"text":"Sign out"}}],[{"language":6,"form":"other"},{"text":"تسجيل الخروج","against":{"slot":{"language":0,"form":"other"},"text":"Sign out"}}]]}}}