/* Portraits act out their borrowed manners, so a sharp clerk can spot one before asking. */
.portrait .figure { transform-origin: 100px 240px; }
.portrait .head { transform-origin: 100px 172px; }
.portrait :is(.eye, .nose, .flourish) { transform-box: fill-box; transform-origin: center; }

[data-manner="blinks"] .eye { animation: slow-blink 4.5s ease-in-out infinite; }
[data-manner="tilts"] .head { animation: tilt 4.5s ease-in-out infinite; }
[data-manner="twitches"] .nose { animation: twitch 1.8s linear infinite; }
[data-manner="sways"] .figure { animation: sway 1.8s ease-in-out infinite alternate; }
[data-manner="bobs"] .head { animation: bob 0.55s ease-in-out infinite alternate; }
[data-manner="puffs"] .figure { animation: puff 4.5s ease-in-out infinite; }
[data-manner="arches"] .brow.right { animation: arch 3.5s ease-in-out infinite; }

[data-manner="hums"] .head { animation: sway 1s ease-in-out infinite alternate; }
[data-manner="hums"] .flourish { animation: drift 2.4s ease-out infinite; }

[data-manner="taps"] .figure { animation: tap 0.5s ease-out infinite; }
[data-manner="taps"] .flourish { animation: flicker 0.5s steps(1) infinite; }

[data-manner="sneezes"] .head { animation: sneeze 4.5s ease-in infinite; }
[data-manner="sneezes"] .flourish { animation: burst 4.5s ease-out infinite; }

[data-manner="sighs"] .figure { animation: sigh 4.5s ease-in-out infinite; }
[data-manner="sighs"] .flourish { animation: burst 4.5s ease-out infinite; }

[data-manner="dozes"] .eye { animation: slow-blink 6s ease-in-out infinite; }
[data-manner="dozes"] .head { animation: nod 6s ease-in-out infinite; }
[data-manner="dozes"] .flourish { animation: drift 6s ease-out infinite; }

@keyframes slow-blink { 10%, 75% { scale: 1 1; } 35%, 55% { scale: 1 0.08; } }
@keyframes tilt { 15%, 70% { rotate: 0deg; } 25%, 60% { rotate: -13deg; } }
@keyframes twitch { 10%, 30%, 50% { translate: 3px -2px; } 20%, 40% { translate: -3px -1px; } 60% { translate: 0 0; } }
@keyframes sway { from { rotate: -4deg; } to { rotate: 4deg; } }
@keyframes bob { to { translate: 0 7px; } }
@keyframes puff { 20%, 75% { scale: 1; } 30%, 55% { scale: 1.2 1.03; } }
@keyframes arch { 15%, 80% { translate: 0 0; rotate: 0deg; } 25%, 70% { translate: 0 -7px; rotate: -16deg; } }
@keyframes tap { 30% { rotate: 1.2deg; } }
@keyframes flicker { 50% { opacity: 0; } }
@keyframes sneeze { 10%, 55% { translate: 0 0; } 33% { translate: 0 -7px; } 36% { translate: 0 10px; } }
@keyframes sigh { 33% { scale: 1.02 1.05; } 60% { scale: 1.03 0.95; } }
@keyframes nod { 10%, 66% { translate: 0 0; rotate: 0deg; } 60% { translate: 0 9px; rotate: 7deg; } }
@keyframes burst { 0%, 35% { opacity: 0; scale: 0.4; } 42% { opacity: 1; } 70%, 100% { opacity: 0; scale: 1.35; } }
@keyframes drift { 0% { opacity: 0; translate: -8px 16px; } 35% { opacity: 1; } 80%, 100% { opacity: 0; translate: 4px -14px; } }
