p { margin: 0 }
ol { margin: .25rem 0; padding-inline-start: 1.3rem; font-size: .83rem }
