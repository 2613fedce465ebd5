.around { display: contents }
.shield { position: fixed; z-index: 2; translate: -50% -50%; touch-action: manipulation; -webkit-tap-highlight-color: transparent }
